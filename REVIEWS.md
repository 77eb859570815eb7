# Reviews

## 2027-01-07, at 3151f72
**No bug found.** The release build was tried through C++ callers that aren't committed.

- 40,000 random calls on 2,000 random catalogs, compared with a model of README.md in Python. They had choices and ladders, automatic subtitles, lines, limits, unknown models and software, and repeated tracks that tie. All the offers and ruled-out lists agreed.
- About 120 odd catalogs, with repeated, escaped, misspelled and null fields, odd numbers and versions, one catalog inside or after another, and nesting a million deep. Also the example, cut short at every byte. Each was refused or read rightly, and none lost a fault or a limit.
- Zero, negative and largest arguments, enums out of range, bad UTF-8, and odd versions and language tags.
- Eight threads that made good and stopped calls while the catalog was replaced, and answers that outlived their catalog. The sanitizers, on the C and C++ side, reported nothing.
- 20,000 models compiled in 43 ms, and all the ladders of 1,000 tied pictures took 0.1 s. A chain of 900 models, each inheriting from the last and adding five faults, took 0.6 s and 800 MB to compile.

### For the owner to decide
Each of these was seen, and could hurt a user. None is counted as a bug, since the first seven follow README.md or NOTES.md, and the last two are the caller's doing. Unless it says otherwise, every track plays, and subtitles and description are off.

1. **A Mandarin speaker "follows" Cantonese.** A zh-CN viewer has automatic subtitles. The title has a zh-yue sound, then a zh-cmn-CN dub, and zh-Hans subtitles. The first choice is Cantonese with no subtitles, and the subtitles are never offered. A lone zh-HK sound gets none either, and zh-yue description meets this viewer's requirement. With the sound tagged yue, they get the dub, and then Cantonese with subtitles.
2. **Forced subtitles do move a sound,** though NOTES.md says that they never do. A zh-HK viewer is given the sounds en, zh-yue-HK surround and zh-cmn-CN stereo, and gets the Cantonese. Add forced zh-cmn-CN subtitles, and they get the Mandarin. That's README.md's ranking, in which having forced subtitles outweighs the dialect and the channels. Either the ranking or the note should change.
3. **Automatic subtitles can change which sound plays,** though the ticket says "The order of sounds doesn't change". An English viewer's set can't decode a title's Korean sound. It also has German surround, French stereo, English subtitles and forced French ones. The first choice, or ladder, is French with the preference off, and German with it on.
4. **Two tags for one language can cost a viewer their subtitles.** One who requires them is offered nothing, and one with automatic subtitles gets a Korean film with none, for each of these wishes and subtitles: nb-NO and no, he and iw, en and eng, zh-CN and cmn-Hans, yue and zh-Hant. Scripts count for speech too, so sr-Cyrl description doesn't meet an sr-Latn viewer's requirement.
5. **A sound that the viewer can't follow may come first with no subtitles, though another plays with them.** An English viewer has automatic subtitles, on a set with a fault for subtitles with surround. The title has Korean surround, French stereo and English subtitles. They get Korean with none, ahead of French with English ones.
6. **Unwanted description can come before a sound that fits,** though NOTES.md puts it "below all those that fit". A viewer who lists en and fr is given plain French and described English, and gets the described English. That's README.md's ranking, in which language comes first. Again, one of the two should change.
7. **Automatic subtitles override preferred captions, but not required ones.** An English viewer who prefers captions, and turns this on, loses them on English films, as the ticket says. One who requires them keeps them, which is NOTES.md's open question, and agrees with SPEC.md.
8. **An older caller works as before only if it zeroes its preferences.** One that writes `playable_Preferences wishes;` and assigns the six older fields leaves `auto_subtitles` unset. With 1 planted in that byte, preferred English subtitles over English sound were lost. With 0xAA, the call threw `Stopped`.
9. **The ruled-out list has no limit by default.** With 900 faults and nothing that plays, one call for 2,880 combinations grew the process to 165 MB. README.md warns of this, and gives 3.3 GB for its largest title.

## 2027-01-07, at da4f05a
**One small bug, in the C++ layer.** None was found in the catalog, the choices or the ladders. This review looked where the one above didn't, through C++ callers of the release build that aren't committed.

- Inside a server: a shared object, a global catalog, a forked child, fibers and threads with 16 KB of stack, a catalog that outlives its thread and its JSON, another floating-point mode, and read-only arguments at the edge of a page. All worked, and so did the plain C calls.
- Memory didn't grow over 300,000 rounds of good and failing calls. Each of 11,857 allocations was made to fail in turn, in compiling, choosing and explaining, and each threw `std::bad_alloc`. An answer for 57,600 combinations, with a limit of 10, keeps 10 KB.
- 60,000 random calls on the example catalog, with automatic subtitles off, got the same answers as from a build of 4ddbf6e, before the ticket. For those that required subtitles, turning the preference on changed nothing.
- Each value of a catalog with every field was replaced or removed in 21 ways. None of the wrong type was accepted, and each refusal gave a place. Shuffling fields and escaping letters changed no answer.
- 16,000 budgets, heirs of one family, or faults with one name each compiled in 40 ms or less. A family with 1,000 faults and 900 models took 0.3 s and 300 MB. A viewer with 2,700 languages took 0.8 s on README.md's largest title.

### The bug
**`borrow` compiles for a temporary string in braces, and a set is then offered a listed fault.** Here `field` returns its argument as a `std::string`, as a request's getter might.
```cpp
device.software = borrow({field("3.9")});
const int line = std::stoi(field("30000"));
const auto selection = catalog.choose(device, title, wishes, 1, 10, line);
```
- **Input:** the example catalog's aurora A50, pick.cpp's 4K and HD pictures, English stereo, and English subtitles, which are required. It was built by g++ 12 with the Makefile's flags.
- **Right answer:** it doesn't compile, since README.md says that "`borrow` doesn't compile for a temporary string or list". It doesn't without the braces, nor for a temporary list in braces. With a named string, the choice is HD.
- **What it did:** it compiled with no warning, and chose 4K with subtitles, which freezes on 3.9. `is_software_known()` was true. At `-O0` it chose HD.

`borrow(field("3.9").c_str())` and `borrow(is_set ? field("3.9") : a_string_view)` did the same, and are likelier to be written. They pass a pointer or a view, so they aren't counted, but README.md's sentence could make a caller trust them.

### For the owner to decide
The nine above are still open. These were seen too, on the example catalog, and none breaks a written rule.

10. **A server's own class can't hold a `Catalog` under the Makefile's flags.** Outside an unnamed namespace, `struct Server { playable::Catalog catalog; };` gets g++'s warning "declared with greater visibility than the type of its field", which `-Werror` makes an error. So does one that holds preferences or pictures. `-fvisibility=hidden` avoids it, and README.md doesn't say so.
11. **A budget with no costs is accepted, and its limits do nothing.** Leave `counts_kbps` out of the network budget, and a basic set with a limit of 12000 is offered 50000 kbit/s. A filter that could never match is refused, but this isn't.
12. **A model that lists a lower ability keeps the higher one, with no warning.** One that inherits from A50, and lists hevc up to 1920 × 1080 and `"switches": []`, gets a ladder of 4K and HD. A lower limit does replace an inherited one, so the slip is easy to make.
13. **A placeholder version of "0" or "0.0.0" counts as known,** and escapes each fault with a later `since`. An A50 that reports it gets 4K with subtitles, while one that reports nothing gets HD. A `fixed_in` of zero is refused as just such a placeholder.
14. **A wish that isn't a tag is taken as one, and the title is blamed.** A viewer requires subtitles, and the title has English ones. With the one wish "", " en", "en;q=0.9", "en.UTF-8" or "*", they're offered nothing, and told that the title lacks subtitles. "zh_TW.UTF-8" gets Simplified before Traditional, though "zh_TW" doesn't.
15. **A sound tagged und, mul, qaa or nothing counts as foreign.** An English film that's tagged so never gets its forced English subtitles, and with automatic subtitles an English viewer gets full ones over it. Description that's tagged und, qad or nothing doesn't meet a French viewer's requirement.
16. **Forced subtitles take no account of what the viewer reads.** Over a zh sound, a zh-TW viewer whose subtitle language is zh-Hant gets forced zh-Hans, if the title lists them before its forced zh-Hant. On an A90 with 3.9, an English viewer of a Korean film gets HD with forced Korean subtitles, ahead of 4K with none.
17. **The first ladder may have nowhere to step down to.** A basic set is given HD at 50 frames a second, and HD and 720p at 25. Its first ladder is the one rung at 50, and the second has the other two. So a server that asks for one ladder leaves the player no lower rung when the line slows.
