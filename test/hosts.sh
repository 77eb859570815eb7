#!/bin/sh
# Builds the library for C++, and runs its callers. It runs in the package's folder.
set -eu

stet build --lib c playable.stet -o dist/c
make -s -j3 -C hosts/cpp

dist/tests
dist/scale

# Prints the blocks of one kind from one section of README.md.
readme() {
  sed -n "/^## $1\$/,/^## /p" README.md | sed -n '/^```'"$2"'$/,/^```$/p' | grep -v '^```'
}

run_example() {
  readme 'Call it from C++' sh | sh -e > dist/example.txt
}

# The README's example runs as it's shown, and again with the lines on ladders at the end of main.
readme 'Call it from C++' cpp > dist/example.cpp
run_example
readme 'Call it from C++' text | diff - dist/example.txt

{ readme 'Call it from C++' cpp | sed '$d'; readme Ladders cpp; echo '}'; } > dist/example.cpp
run_example
{ readme 'Call it from C++' text; readme Ladders text; } | diff - dist/example.txt

dist/pick examples/catalog.json aurora A50 3.9 subtitles > dist/pick.txt
diff - dist/pick.txt <<'END'
plays      HD, surround, English subtitles
plays      HD, stereo, English subtitles
ruled out  4K, surround, English subtitles
             costs 110 of the decoder budget's 100
             known fault: subtitles freeze a 4K picture
ruled out  4K, stereo, English subtitles
             known fault: subtitles freeze a 4K picture
END

dist/pick examples/catalog.json aurora A50 4 sound-first > dist/pick.txt
diff - dist/pick.txt <<'END'
plays      HD, surround
plays      4K, stereo
ruled out  4K, surround
             costs 110 of the decoder budget's 100
END

dist/pick examples/catalog.json aurora A50 4 description > dist/pick.txt
diff - dist/pick.txt <<'END'
plays      4K, described stereo
plays      HD, described stereo
END

dist/pick examples/catalog.json basic B1 1 > dist/pick.txt
diff - dist/pick.txt <<'END'
The model is unknown.
plays      HD, stereo
plays      HD, described stereo
ruled out  4K, surround
             can't decode the picture
             can't decode the sound
             costs 20384 of the network budget's 12000
             costs 110 of the decoder budget's 100
ruled out  4K, stereo
             can't decode the picture
             costs 20128 of the network budget's 12000
ruled out  HD, surround
             can't decode the sound
More were ruled out.
END

dist/pick examples/catalog.json aurora A90 3.1 subtitles ladders line=20200 > dist/pick.txt
diff - dist/pick.txt <<'END'
ladder     4K, stereo, English subtitles
             without HD: a jump triggers a switching fault
             without 720p: a jump triggers a switching fault
             without 360p: a jump triggers a switching fault
ladder     HD > 720p > 360p, surround, English subtitles
ruled out  4K, surround, English subtitles
             needs 20384 of the line's 20200 kbit/s
END

dist/pick examples/catalog.json aurora A90 4 ladders > dist/pick.txt
diff - dist/pick.txt <<'END'
ladder     4K > HD > 720p > 360p, surround
ladder     4K > HD > 720p > 360p, stereo
END

dist/pick examples/catalog.json aurora A90 4 line=20200 > dist/pick.txt
diff - dist/pick.txt <<'END'
plays      4K, stereo
plays      HD, surround
ruled out  4K, surround
             needs 20384 of the line's 20200 kbit/s
END

# The viewer follows the film's sound, so they get subtitles only if they require them.
dist/pick examples/catalog.json aurora A90 4 auto-subtitles > dist/pick.txt
diff - dist/pick.txt <<'END'
plays      4K, surround
plays      4K, stereo
END

dist/pick examples/catalog.json aurora A90 4 subtitles auto-subtitles ladders > dist/pick.txt
diff - dist/pick.txt <<'END'
ladder     4K > HD > 720p > 360p, surround, English subtitles
ladder     4K > HD > 720p > 360p, stereo, English subtitles
END

# The library refuses a speed of zero, and the caller one that isn't a number.
for refusal in 0:1 :2 5M:2; do
  status=0
  dist/pick examples/catalog.json aurora A90 4 "line=${refusal%:*}" 2> dist/pick.txt || status=$?
  test "$status" = "${refusal#*:}"
done

status=0
dist/pick examples/catalog.json other A50 3.9 2> dist/pick.txt || status=$?
test "$status" = 1
echo "pick: the catalog has no family named other" | diff - dist/pick.txt
