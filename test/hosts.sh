#!/bin/sh
# Builds the library for C++, and runs its callers. It runs in the package's folder.
set -eu

stet build --lib c playable.stet -o dist/c
make -s -j3 -C hosts/cpp

dist/tests
dist/scale

dist/pick examples/catalog.json aurora A50 3.9 subtitles > dist/pick.txt
diff - dist/pick.txt <<'END'
plays      HD, surround, English subtitles
plays      HD, stereo, English subtitles
ruled out  4K, surround, English subtitles
             costs 110 of the decoder budget's 100
             known fault: subtitles freeze a 4K picture
ruled out  4K, stereo, English subtitles
             known fault: subtitles freeze a 4K picture
END

status=0
dist/pick examples/catalog.json other A50 3.9 2> dist/pick.txt || status=$?
test "$status" = 1
echo "pick: the catalog has no family named other" | diff - dist/pick.txt
