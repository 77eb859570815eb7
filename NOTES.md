# Notes

## Open questions about the spec
- **Should the locales "C" and "POSIX" be dropped from a list of wishes?** They name no language, but only an empty wish and "*" are dropped. So a viewer whose one wish is "C.UTF-8", and who requires subtitles, is told that every title lacks them.

## Rules that must always hold
1. My television is never offered a track that it can't decode, or a combination that's over one of its budgets or needs more than my line's speed.
2. My television is never offered a combination that triggers a fault listed for its software. A switching fault is triggered only by a jump.
3. If I require subtitles or audio description, every choice and every ladder has them, in a language that I asked for, whatever that costs in picture quality or rungs, however slow my line, and even with automatic subtitles on, which never override required ones.
4. If my model is unknown, I'm offered only what its family, the families that inherit from it and all their models could play, and I'm refused nothing that they all could.
5. I'm offered the best that plays, in order and with no repeats, and each better combination, up to the call's limit, comes with all the true reasons why it was ruled out.
6. A guess about my script changes only the order of my offers, and never costs me subtitles that I'd have had.
7. A limit on the ruled-out list gives me just the start of the full list, and changes none of my choices or ladders.
8. Whichever two rungs my player jumps between, both play on my set, and so does the jump, even if my model or software is unknown.
9. I get a ladder whenever I'd get a choice, and my first ladder's top is my first choice.
10. With automatic subtitles, a sound that I can't follow is offered with subtitles that I can read, if any play with it, before it's offered without them.
11. With automatic subtitles off, my setting for subtitles applies to every sound, whether or not I follow it.
12. If my set's version is missing, unreadable or zero, I'm offered nothing that triggers any of its model's faults.
13. In a catalog that compiles, every budget charges some possible combination at least one point.
14. I get the same answer whichever of a language's codes is used, in my wishes or on any track. README.md lists the codes.

## Other rules
- An unknown model may be a listed one under another name. So it has its family's own abilities, the lowest limit that any of the family's models has for each budget, and the faults of them all, switching faults included. Families that inherit from it, and their models, count too.
- If nothing that plays has what the viewer requires, nothing is offered, and the answer says why. Neither forced subtitles nor a track in another language meets a requirement.
- A title with no sound gets no choices.
- Versions compare number by number, and missing numbers are zero, so 3.9 is before 3.10, and 3 is 3.0. One with anything else in it, such as 3.1-beta, is unreadable.
- A catalog is refused if a fault's `fixed_in` isn't later than its `since`, or a filter's `min` is above its `max`.
- A model can't shed an ability or a fault that it inherits. To take an ability or a switch away, list a fault with no versions.
- If a combination triggers two different faults that have one name, that name is given once in its reasons.
- Two tags are the same language unless they name different languages, as zh-cmn and zh-yue do, or different scripts, as zh-Hant and zh-cmn-Hans do. As in BCP 47, zh-yue is yue. A group such as zh takes in any tag that begins with it, but not a bare yue. Case doesn't matter, and `_` does for `-`.
- A code that ISO 639-2 has withdrawn, such as "scc" for Serbian or "mol" for Moldavian, isn't translated.
- Only plain spaces are trimmed from a wish, and not tabs or line ends.
- A track is in a wish's dialect if it has each part that the wish names. So pt-PT is in the dialect of pt and of pt-PT, but pt and pt-BR aren't in that of pt-PT. A dialect matches in full or not at all.
- A language ranks at its first mention, so with pt-BR, en, pt-PT, a pt-PT sound comes before English.
- A viewer with no subtitle languages reads their sound languages, and one with no languages at all accepts any. If they ask for subtitles, a dub with subtitles in its own language comes before a dub with only others.
- A viewer with no languages has no likely script, so over a zh-TW sound, zh-Hans and zh-Hant subtitles that they asked for tie.
- Having forced subtitles can move a sound up the ranking, since it outweighs the sound's dialect and quality. How well their tags suit the sound moves no sound or picture. But if two pictures tie in everything that's ranked, and the better forced subtitles play only with the second, that pair is offered first.
- Unless description is required, a viewer may be offered a sound in a language that they didn't list, below all those in languages that they did. They may also be offered description that they didn't want. A sound's language outweighs that, so a viewer of English and then French gets described English before plain French.
- Where subtitles are off for a sound, only forced ones are offered, and they come before a sharper picture without them.
- With automatic subtitles, sounds that the viewer follows rank among themselves as with subtitles off, and the others as with subtitles preferred. So of two dubs that they can't follow, both with subtitles that they can read, the better comes first, even if only the other has forced ones.
- Subtitles with only the dialogue meet a requirement even for a viewer who prefers captions.
- A track whose codec or format the library doesn't name can't be described, so the server leaves it out.
- A jump needs the same switches, and triggers the same faults, up a ladder as down it.
- A picture that's left off a ladder has only the kind of its reason, and no name of a switch or a fault. The limit on the ruled-out list doesn't shorten a ladder's list of them.
- A combination that needs exactly the line's speed plays. If it needs more, that reason comes after its others.
