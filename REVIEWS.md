# Reviews

## 2027-01-07, at 3151f72
**No bug found.** The release build was tried through C++ callers that aren't committed.

- 40,000 random calls on 2,000 random catalogs, compared with a model of README.md in Python. They had choices and ladders, automatic subtitles, lines, limits, unknown models and software, and repeated tracks that tie. All the offers and ruled-out lists agreed.
- About 120 odd catalogs, with repeated, escaped, misspelled and null fields, odd numbers and versions, one catalog inside or after another, and nesting a million deep. Also the example, cut short at every byte. Each was refused or read rightly, and none lost a fault or a limit.
- Zero, negative and largest arguments, enums out of range, bad UTF-8, and odd versions and language tags.
- Eight threads that made good and stopped calls while the catalog was replaced, and answers that outlived their catalog. The sanitizers, on the C and C++ side, reported nothing.
- 20,000 models compiled in 43 ms, and all the ladders of 1,000 tied pictures took 0.1 s. A chain of 900 models, each inheriting from the last and adding five faults, took 0.6 s and 800 MB to compile.

### For the owner to decide
Each of these was seen, and could hurt a user. None is counted as a bug, since the first seven follow README.md or NOTES.md, and the last two are the caller's doing. Unless it says otherwise, every track plays, and subtitles and description are off.

1. **A Mandarin speaker "follows" Cantonese.** A zh-CN viewer has automatic subtitles. The title has a zh-yue sound, then a zh-cmn-CN dub, and zh-Hans subtitles. The first choice is Cantonese with no subtitles, and the subtitles are never offered. A lone zh-HK sound gets none either, and zh-yue description meets this viewer's requirement. With the sound tagged yue, they get the dub, and then Cantonese with subtitles.
2. **Forced subtitles do move a sound,** though NOTES.md says that they never do. A zh-HK viewer is given the sounds en, zh-yue-HK surround and zh-cmn-CN stereo, and gets the Cantonese. Add forced zh-cmn-CN subtitles, and they get the Mandarin. That's README.md's ranking, in which having forced subtitles outweighs the dialect and the channels. Either the ranking or the note should change.
3. **Automatic subtitles can change which sound plays,** though the ticket says "The order of sounds doesn't change". An English viewer's set can't decode a title's Korean sound. It also has German surround, French stereo, English subtitles and forced French ones. The first choice, or ladder, is French with the preference off, and German with it on.
4. **Two tags for one language can cost a viewer their subtitles.** One who requires them is offered nothing, and one with automatic subtitles gets a Korean film with none, for each of these wishes and subtitles: nb-NO and no, he and iw, en and eng, zh-CN and cmn-Hans, yue and zh-Hant. Scripts count for speech too, so sr-Cyrl description doesn't meet an sr-Latn viewer's requirement.
5. **A sound that the viewer can't follow may come first with no subtitles, though another plays with them.** An English viewer has automatic subtitles, on a set with a fault for subtitles with surround. The title has Korean surround, French stereo and English subtitles. They get Korean with none, ahead of French with English ones.
6. **Unwanted description can come before a sound that fits,** though NOTES.md puts it "below all those that fit". A viewer who lists en and fr is given plain French and described English, and gets the described English. That's README.md's ranking, in which language comes first. Again, one of the two should change.
7. **Automatic subtitles override preferred captions, but not required ones.** An English viewer who prefers captions, and turns this on, loses them on English films, as the ticket says. One who requires them keeps them, which is NOTES.md's open question, and agrees with SPEC.md.
8. **An older caller works as before only if it zeroes its preferences.** One that writes `playable_Preferences wishes;` and assigns the six older fields leaves `auto_subtitles` unset. With 1 planted in that byte, preferred English subtitles over English sound were lost. With 0xAA, the call threw `Stopped`.
9. **The ruled-out list has no limit by default.** With 900 faults and nothing that plays, one call for 2,880 combinations grew the process to 165 MB. README.md warns of this, and gives 3.3 GB for its largest title.
