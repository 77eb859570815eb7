# playable
This library helps a viewing portal's C++ server choose a picture, a sound and subtitles that play together on a viewer's television. Some sets can manage surround sound or the sharpest picture but never both, and some have faults in certain versions of their software.

You describe the televisions in a *catalog*, which the library compiles once. For each viewer, the server then gives it their device, a title's tracks and their preferences. It returns the best combinations that play, and the reasons why better ones were ruled out. It can also return bitrate *ladders* that the set can switch through. It never touches media, files or the network.

It's [proved](#whats-proved) that no offer exceeds a set's abilities or budgets, triggers a listed fault, or lacks the subtitles or audio description that the viewer requires. Reading the catalog's JSON, the tables of languages and the C++ layer are [only tested](#whats-only-tested).

## Try it
These commands build the library and `pick`, a small caller that shows how one film would play. Here the set is model A50 of the aurora family, its software is version 3.9, and the viewer requires subtitles.
```sh
stet release playable.stet --lib c -o dist/c
make -C hosts/cpp
dist/pick examples/catalog.json aurora A50 3.9 subtitles
```
```text
plays      HD, surround, English subtitles
plays      HD, stereo, English subtitles
ruled out  4K, surround, English subtitles
             costs 110 of the decoder budget's 100
             known fault: subtitles freeze a 4K picture
ruled out  4K, stereo, English subtitles
             known fault: subtitles freeze a 4K picture
```
With `ladders`, the film has two smaller pictures too. `line=` gives the speed of the viewer's *line*, which is their connection, in kbit/s.
```sh
dist/pick examples/catalog.json aurora A90 3.1 subtitles ladders line=20200
```
```text
ladder     4K, stereo, English subtitles
             without HD: a jump triggers a switching fault
             without 720p: a jump triggers a switching fault
             without 360p: a jump triggers a switching fault
ladder     HD > 720p > 360p, surround, English subtitles
ruled out  4K, surround, English subtitles
             needs 20384 of the line's 20200 kbit/s
```
The word `auto-subtitles` turns on [automatic subtitles](#automatic-subtitles). This film's sounds are all in its viewer's language, so it gets no subtitles unless `subtitles` requires them. `description` requires audio description, and `sound-first` puts the sound's channels before the picture.

## Call it from C++
Include [hosts/cpp/playable.hpp](hosts/cpp/playable.hpp), which needs C++20. This whole program asks what a viewer who requires subtitles can watch on an aurora A50.
```cpp
#include <fstream>
#include <iostream>
#include <sstream>

#include "playable.hpp"

int main() {
  using playable::borrow;  // This lends your text or list to the library, and doesn't copy it.

  std::ostringstream json;
  json << std::ifstream("examples/catalog.json").rdbuf();
  const playable::Catalog catalog(json.str());  // Compile it once, and share it between threads.

  const std::vector<playable_Picture> pictures = {
      {.codec = playable_PictureCodec_hevc, .width = 3840, .height = 2160, .frame_rate = 50,
       .bit_depth = 10, .range = playable_DynamicRange_hlg, .kbps = 20000},
      {.codec = playable_PictureCodec_h264, .width = 1920, .height = 1080, .frame_rate = 25,
       .bit_depth = 8, .range = playable_DynamicRange_sdr, .kbps = 6000},
      {.codec = playable_PictureCodec_h264, .width = 1280, .height = 720, .frame_rate = 25,
       .bit_depth = 8, .range = playable_DynamicRange_sdr, .kbps = 3000}};
  const std::vector<playable_Sound> sounds = {
      {.codec = playable_SoundCodec_aac, .channels = 2, .kbps = 128, .language = borrow("en"),
       .is_described = false}};
  const std::vector<playable_Subtitle> subtitles = {
      {.format = playable_SubtitleFormat_ttml, .kind = playable_SubtitleKind_dialogue,
       .language = borrow("en")}};
  const playable_Title title = {borrow(pictures), borrow(sounds), borrow(subtitles)};

  const playable_Device device = {
      .family = borrow("aurora"), .model = borrow("A50"), .software = borrow("3.9")};

  const std::vector<playable_Text> languages = {borrow("en-GB")};
  playable_Preferences wishes{};  // The braces zero it.
  wishes.sound_languages = borrow(languages);
  wishes.subtitles = playable_Need_required;

  // Ask for at most 3 choices, and at most 10 combinations that were ruled out.
  const auto selection = catalog.choose(device, title, wishes, 3, 10);
  for (const auto &choice : selection.choices()) {
    std::cout << pictures[choice.picture].height << "p plays\n";
  }
  for (const auto &better : selection.ruled_out()) {
    std::cout << pictures[better.combination.picture].height << "p is ruled out\n";
    for (const auto &reason : playable::items(better.reasons)) {
      std::cout << "  " << playable::explain(reason) << '\n';
    }
  }
}
```
Build the library as above, and save the program as dist/example.cpp. Then compile it and run it from this folder.
```sh
g++ -std=c++20 -Wall -Wextra -Werror -Ihosts/cpp -Idist/c dist/example.cpp \
  dist/playable_rt.o dist/playable_try.o dist/c/libplayable.a -pthread -o dist/example
dist/example
```
```text
1080p plays
720p plays
2160p is ruled out
  known fault: subtitles freeze a 4K picture
```
[pick.cpp](hosts/cpp/pick.cpp) is a larger caller, and the generated dist/c/playable.h documents each struct.

### What `choose` returns
- `choices()` has up to as many combinations as you asked for, best first, as positions in your lists.
- `ruled_out()` has each combination that ranks above the last choice but doesn't play, with all of its reasons. If nothing plays, it has each one that the viewer would have accepted.
- `lacks()` says if the title itself has no picture, no sound, or not the subtitles or description that the viewer requires.
- `is_model_listed()` and `is_software_known()` say whether the device was recognized. If either is false, the set may be able to do more than it was offered.

### What it takes
- The fifth argument is the most ruled-out combinations that you want, which may be zero. You get that many from the start of the full list, and `has_more_ruled_out()` says whether any were left out. Without it you get the full list, which can take gigabytes, so a shared server should set one.
- An optional sixth argument is the speed of the viewer's line, in kbit/s. A combination whose picture and sound together need more doesn't play. Subtitles cost nothing, and the catalog's budgets still apply. In C, this call is `playable_choose_on_line`.
- A software version is numbers with dots between them, and 3.9 is before 3.10. It's unknown if it's missing, unreadable like "3.1-beta", or all zeros like "0.0.0". The set then has all of its model's faults, and `is_software_known()` is false.

### Errors and pitfalls
- **Preferences have to be zeroed,** as by `playable_Preferences wishes{};`. Without the braces, a field that you don't set holds whatever was in memory, which can silently change the answer.
- A mistake in the catalog throws `CatalogError`, and a family that it doesn't list throws `UnknownFamily`. A zero measurement, count or speed, a negative limit or speed, or text that isn't UTF-8, throws `Stopped`.
- `borrow` doesn't compile for a temporary string or list, with or without braces, nor for a named string in braces.
- **`borrow` can't tell a pointer or a view into a temporary from a good one.** If `field` returns a new string, `borrow(field("x").c_str())` and `borrow(is_set ? field("x") : a_string_view)` both compile. The library then reads freed memory, and may offer a set what freezes it. The same goes for a temporary of your own class that only converts to a pointer or a view. So give the string a name, and keep it until the call returns.
- A `Catalog`, `Selection` or `LadderSelection` that's been moved from throws `std::logic_error`.
- Under `-Werror`, g++ refuses a class of your own that holds the library's types, such as `struct Server { playable::Catalog catalog; };`, unless it's in an unnamed namespace. Compile with `-fvisibility=hidden` to avoid that.

## The catalog
A catalog is JSON with `budgets` and `families`, as in [examples/catalog.json](examples/catalog.json). A field that's misspelled or repeated is refused. A family has `models`, and both have these fields, of which only `name` is needed:

| Field | What it says |
|-|-|
| `name` | What a device reports. It has to match exactly. |
| `inherits` | An earlier family, or for a model, an earlier model of its family. A model always inherits from its family. |
| `abilities` | Adds to those inherited. Each of `pictures` has `codec`, `max_width`, `max_height` and `max_frame_rate`, and may have `max_bit_depth` (8) and `ranges` (`["sdr"]`). Each of `sounds` has `codec` and `max_channels`. `subtitles` lists formats. `switches` lists the changes that the set survives while playing, and there are none by default. |
| `limits` | The most points that a combination may cost, by the budget's name. It replaces an inherited limit. A budget with no limit doesn't apply. |
| `faults` | Adds to those inherited. Each has a `name`, and may have versions `since` (included) and `fixed_in` (not included), and `picture`, `sound` and `subtitle` filters, which all have to match. `"subtitle": {}` means any subtitles. With `switches`, which can't be empty, it's a switching fault. |

The **switches** are `size` (width or height), `codec`, `range`, `frame_rate` and `bit_depth`. They matter for [ladders](#ladders), in which the player jumps from one picture to another. A jump between two pictures needs each one in which they differ, so a change of bitrate alone needs none. A **switching fault** rules out no combination. It forbids a jump that needs any of its switches, if either picture, with the ladder's sound and subtitles, matches its filters.

A **budget** has a `name`, and lists of costs for `pictures`, `sounds` and `subtitles`. A track pays the `points` of every cost whose `when` filter it matches. With `"counts_kbps": true`, each kbit/s costs a point too. A budget that neither counts kbit/s nor has a cost above zero points is refused, whether or not anything limits it.

A **filter** on a picture may have `codecs`, `ranges`, `width`, `height`, `frame_rate`, `bit_depth` and `kbps`. One on a sound may have `codecs`, `channels` and `kbps`, and one on subtitles `formats`. Numbers are given as `{"min": 3, "max": 6}`, with both ends included and optional. What's left out, or an empty list, matches everything. [src/tracks.stet](src/tracks.stet) names the codecs, ranges and formats.

A `fixed_in` of zero, however it's spelled, or a `max` of 0 could never match, so the catalog is refused. To say that there's no fix yet, or no upper bound, leave the field out. A `since`, a `min`, a cost or a limit may be zero.

**Listing a lower ability takes nothing away from an inherited one, but a fault does.** A model that inherits 4K still gets it, even if it lists only HD, and `"switches": []` leaves it all the switches that it inherits. To take an ability or a switch away, list a fault with no versions, such as `{"name": "no 4K", "picture": {"width": {"min": 1921}}}`. A model can't shed a fault that it inherits.

A model that isn't listed may be a listed one under another name. So it gets its family's abilities, with the lowest limits and all the faults, switching faults included, of that family, the families that inherit from it, and all their models.

## Languages
Each track's language, and each of the viewer's *wishes* in `sound_languages` and `subtitle_languages`, is a BCP 47 tag in upper or lower case. Its first subtag may be another code for the language:

| The first subtag | Counts as |
|-|-|
| The ISO 639-2 code of a language that has a two-letter code, such as `eng`. Where there are two, such as `ger` and `deu`, both do. | The two-letter code |
| `iw`, `in`, `ji` | `he`, `id`, `yi` |
| `no`, `nor` | `nb` |

The rules for groups, scripts and dialects then apply, so `chi-TW` is just like `zh-TW`. **Nothing else is translated.** So `cmn` isn't `zh`, `fil` isn't `tl`, `nn` isn't `nb`, and `und` and `mul` are languages of their own. [src/codes.stet](src/codes.stet) has the whole table.

**A sound tagged `und` is foreign to an English viewer,** even if its speech is English. It never gets forced English subtitles, and with [automatic subtitles](#automatic-subtitles) it gets full ones.

A wish may be copied from a locale or a request, as `en_GB.UTF-8` and ` en;q=0.9` are. Everything from its first `.` or `;` is ignored, and then the spaces around what's left. If it's then empty or `*`, it's dropped, as if it had never been listed.
- **Weights don't reorder a list.** With `en;q=0.1` and then `fr;q=0.9`, English comes first. Even `q=0` is ignored.
- **Each wish names one language.** So split an Accept-Language header at its commas, and put the parts in the viewer's order.
- **Leave out the locales `C` and `POSIX`.** They name no language, but they're ordinary wishes. A viewer whose one wish is `C.UTF-8`, and who requires subtitles, is told that the title lacks them.
- Tracks' tags aren't trimmed.

## The ranking
A viewer's subtitles and description are each `off`, `preferred` or `required`. *Forced* subtitles, which have only signs and foreign speech, go with a sound in their own language without being asked for, and never meet a requirement. **They take no account of what the viewer reads,** so an English viewer of a Korean sound is offered its forced Korean subtitles.

A combination is *acceptable* if it has what the viewer requires, in one of their languages, and any subtitles in it are ones that they asked for, or forced ones in the sound's language. No others are considered, so if no acceptable one plays, nothing is offered, and the answer says why. Acceptable combinations are ordered by these, where each outweighs all that follow:
1. The sound's language, in the viewer's order, and then the language of the title's first sound.
2. Description if it's wanted, and none if it's off.
3. Subtitles that were asked for, automatic ones included (by language, then likely script, then captions or dialogue as preferred, then dialect), then forced subtitles in the sound's language, then none. If the viewer lists no languages at all, the sound's language ranks first, and all others tie after it.
4. The sound's dialect, such as en-GB.
5. The picture's pixels (width × height), dynamic range (Dolby Vision, HDR10+, HDR10, HLG, SDR) and frame rate, and then the sound's channels. With `priority` set to sound, channels come first.
6. The picture's bitrate, the sound's bitrate, and the sound's place in the title.
7. Between forced subtitles for one sound, with that sound's tag as the wish: likely script, and then those in its dialect.
8. The subtitles' place in the title, and then the picture's.

So a viewer of English and then French gets described English before plain French, even with description off. Having forced subtitles outweighs a sharper picture, and can move a sound ahead of one with a closer dialect or more channels. How well their tags suit the sound moves no sound or picture, unless two pictures tie in all that's ranked, and the better forced subtitles play only with the second.

A tag's **likely script** is the one that it names. Failing that, one that begins with the subtag `zh` has its region's, from this table. No other script is guessed.

| Region | Likely script |
|-|-|
| TW, HK, MO | Hant |
| CN, SG, MY | Hans |

Subtitles that were asked for are compared with the wish that gives their language its rank. Those of the same likely script come first, then those with none, then the rest. If the wish has none, they tie. This rules nothing out, and doesn't rank sounds.

## Ladders
A ladder is one sound, one subtitle track or none, and one or more pictures, its *rungs*, best first. The player may jump between any two rungs. `choose_ladders` takes what `choose` does, so these lines can go at the end of the example's `main`.
```cpp
// At most 3 ladders, and 10 ruled out, on a line of 8000 kbit/s.
const auto found = catalog.choose_ladders(device, title, wishes, 3, 10, 8000);
for (const auto &ladder : found.ladders()) {
  for (int64_t rung : playable::items(ladder.rungs)) std::cout << pictures[rung].height << "p ";
  std::cout << "with sound " << ladder.sound << '\n';
}
```
```text
1080p 720p with sound 0
```
Going down the ranking, each combination that plays, and isn't a rung of an earlier ladder with that sound and those subtitles, is the *top* of the next ladder. Each picture that ranks below the top with that sound and those subtitles is then tried, in order. It's the next rung, or else it's in the ladder's `left_off`, with the first of these obstacles that's true:
1. `does_not_play`: it doesn't play with that sound and those subtitles.
2. `saves_no_bits`: its bitrate isn't below the last rung's.
3. `missing_switch`: a jump between it and any rung so far needs a switch that the set lacks.
4. `switching_fault`: such a jump triggers a switching fault.

A picture may be a rung of several ladders. The rest of the answer is as for `choose`, with the ladders' tops in place of the choices, so `choices_ahead` counts ladders.

## Automatic subtitles
These let one saved setting show subtitles only when the viewer can't follow the sound. They're off unless you set them, and work for both choices and ladders.
```cpp
wishes.auto_subtitles = true;
```
The viewer *follows* a sound that's the same language as any of their sound languages, or every sound if they list none. Their subtitle languages don't count for this. Whether `subtitles` is `off` or `preferred`:
- A sound that they follow is offered as with subtitles off: with forced subtitles in its language, or with none.
- Any other sound is offered as with subtitles preferred: with those that they can read, then with forced ones, and then with none.

If `subtitles` is `required`, this preference changes nothing, and every offer has subtitles. The ranking's rules are the same either way. So of two dubs that the viewer can't follow, both with subtitles that they can read, the better comes first, even if only the other has forced ones. A combination that the preference leaves out isn't listed as ruled out.

## Time and memory
These figures are for a catalog of 900 models, and a title of 24 pictures, 60 sounds and 40 subtitles in 20 languages. `dist/scale` times many of these calls on your own machine. Time and memory grow with pictures × sounds × acceptable subtitles, and with the model's faults.

| The call | What it took |
|-|-|
| Compiling the catalog | About 4 ms |
| Choices for a viewer of one language | 0.3 to 3 ms |
| Three ladders for such a viewer, with at most 10 ruled out | Under 1 ms |
| The same for subtitles in any language, on an unknown model with unknown software and 900 switching faults | 15 ms, 15 MB |
| Five choices or three ladders with automatic subtitles, for a viewer who reads all 20 languages and follows none | About 15 ms |
| All 48,000 ladders of a set that survives no jump, each of which tries every picture below its top | 3.4 s, 35 MB |

The worst case is when nothing plays on an unknown model with unknown software, since every combination then lists every fault that it triggers. With 900 differently named faults that every combination triggers, one call took this time, in a process that grew to this size:

| The viewer requires subtitles in | With a limit of 10 | With no limit |
|-|-|-|
| One language | 1 ms, 7 MB | 0.1 s, 170 MB |
| Any language | 15 ms, 19 MB | 3 s, 3.3 GB |

If only the last of the 900 faults is triggered, the call for any language with a limit takes 0.1 s, and no more memory.

## What's proved
`stet prove --thorough` checks the proofs, and `stet test --thorough --scripts` runs the tests.

The proofs begin at the catalog as it's written, once its JSON has been read into entries, and end at what the exported calls return. They hold for any catalog, device, title, preferences and line, when a call returns.

Languages are judged only by their tags, so the proofs don't say what a viewer really understands. A zh-CN viewer counts as following Cantonese that's tagged zh-yue or zh-HK. Two codes for one language count as different languages unless [Languages](#languages) joins them.

**What plays**
- Each choice is within the abilities and every budget that the catalog gives the model, with all that it inherits, and triggers none of those faults for that software. Software whose version is missing, unreadable or zero has them all. Its picture and sound fit the line, if a speed was given.
- An unknown model is offered only what would play on its family, on each family that inherits from that, and on every model of those. It's refused nothing that would play on them all and fits the line.
- If subtitles or description are required, each choice has them in an accepted language, and never just forced subtitles.

**The answer**
- The choices are the best acceptable combinations that play, in the order of "The ranking", with no repeats. There are as many as you asked for, or else all that there are.
- If subtitles that the viewer asked for would play with a sound that they'd accept, there's a choice, and that sound is offered with them before it's offered without. A guessed script doesn't change that.
- With no limit, `ruled_out()` has just the acceptable combinations that don't play and rank above the last choice, or all of them if there's no choice. They're in order, and each says how many choices are ahead of it.
- Each has every reason that's true of it, and no other. For an unknown model, that means true of some set that it may be, and a budget is reported only with its lowest limit.
- A limit gives just the start of that list, with the same reasons, and the same choices and lacks. `has_more_ruled_out()` is true just when the full list is longer.
- `lacks()` says exactly what the title lacks. If it lacks anything, nothing is offered or ruled out. Otherwise something is, though a limit of zero may hide what's ruled out.
- `is_model_listed()` and `is_software_known()` are right, and a family is refused just when the catalog doesn't list it.

**Ladders**
- Every rung plays, as a choice does. A jump between any two needs only switches that the catalog gives the model, and triggers none of its switching faults. For an unknown model, that holds on every set that it may be.
- If subtitles or description are required, each ladder has them in an accepted language.
- There's a ladder just when there would be a choice, and the first one's top is the first choice.
- The tops, the rungs and the pictures left off, with their obstacles, are exactly those that "Ladders" describes, and in that order. There are as many ladders as you asked for, or else all that there are.
- What's said above of a guessed script, the ruled-out list, its limit, the lacks and the device holds for ladders too. The limit changes no ladder.

**Automatic subtitles**
- With them on, a sound that the viewer can't follow is offered with subtitles that they can read, if any play with it, before it's offered without. That holds for choices and for ladders. It's a rule for each sound, so the first offer may have no subtitles even though a lower-ranked sound plays with them.
- With them on, a sound that the viewer follows is neither offered nor listed as ruled out with any but forced subtitles, unless subtitles are required.
- With them off, or with subtitles required, the viewer's `subtitles` setting applies to every sound.
- Turning them on never changes which of two combinations ranks higher. But it changes which are acceptable, so the first offer may have a different sound or picture.

**Languages**
- All that's said above goes by each tag's *standard form*, which is in lower case, with its first subtag translated by the library's table. Wishes are first trimmed or dropped as "Languages" says, and the rest keep their order. Nothing else about a track or a preference is changed.
- Tags with the same standard form give the same choices, ladders and reasons, whether they're in the wishes or on any track. That the table gives all of a language's codes one form is only tested.

**Reading**
- Once its fields have been read and accepted, a catalog is refused just when it lists a budget, a family or one family's model twice, inherits from something that isn't listed earlier, limits a budget that it doesn't have, or has a budget that charges no possible combination.
- In a catalog that compiles, each budget charges some possible combination at least one point, each filter matches some possible track, and each fault applies to some possible version.
- A version is readable just when it's numbers below 2^64 with dots between them, and versions compare number by number.
- Compiling, choosing and building ladders never loop forever.
- No index or sum of the library's own goes out of range, unless a budget has billions of costs.

The claims say what these words mean in spec functions that are written apart from the code, and the code is proved against them. So a slip in matching an ability or a filter, comparing languages or working out a rank fails a proof. A mistake that's made in both places wouldn't. [src/promises.stet](src/promises.stet) has the terms of the exported calls' claims, [src/source.stet](src/source.stet) says what a catalog means, [src/order.stet](src/order.stet) gives the ranking, and [src/ladders.stet](src/ladders.stet) the rules for ladders.

## What's only tested
No proof covers these, so they rest on tests:
- Reading the JSON into entries: its field names, the defaults for what's left out, and refusing what's misspelled, repeated or out of range, or a fault's empty list of switches.
- The wording of reasons and of a catalog's mistakes, and that a list of reasons or of lacks is in order and has no repeats.
- That the rule for comparing languages agrees with BCP 47, by [tests/tags.tests](tests/tags.tests). The claims and the code share its list of language groups.
- That the table of codes is the one that "Languages" describes. [tests/spellings.tests](tests/spellings.tests) checks every code of two or three letters against a second list. Both lists were made from the iso-codes project's data.
- How long a call takes. A catalog of 900 models and a title of 57,600 combinations are run from C++.
- That reasons which aren't listed take no memory. The worst case is run with a limit of 10 in a heap of 32 MB, for choices and for ladders.
- The C++ layer, by [tests.cpp](hosts/cpp/tests.cpp), threads included. [test/hosts.sh](test/hosts.sh) also compiles and runs this page's example.

Besides the examples, [tests/comparison.tests](tests/comparison.tests) compares whole answers, ladders included, with those of a [plain model](tests/model.tests), on small random catalogs that use every field of the JSON, and on random titles, viewers and lines. The library is sent each language under any of its codes, and each wish as a locale or a request might write it.

Arguments from C++ are checked on every call. Nothing can check that the catalog is true to the televisions.
