# Notes

## Rules that must always hold
1. My television is never offered a track that it can't decode, or a combination that's over one of its budgets or needs more than my line's speed.
2. My television is never offered a combination that triggers a fault listed for its software, or any of its model's faults if its version is missing, unreadable or zero. A switching fault is triggered only by a jump.
3. If I require subtitles or audio description, every choice and every ladder has them, in a language that I asked for, whatever that costs in picture quality or rungs, however slow my line, and even with automatic subtitles on.
4. If my model is unknown, I'm offered only what its family, the families that inherit from it and all their models could play, and I'm refused nothing that they all could.
5. I'm offered the best that plays, in order and with no repeats, and each better combination comes with all the true reasons why it was ruled out. A limit on that list gives me just its start, and changes none of my choices or ladders.
6. A guess about my script changes only the order of my offers, and never costs me subtitles that I'd have had.
7. Whichever two rungs my player jumps between, both play on my set, and so does the jump, even if my model or software is unknown.
8. I get a ladder whenever I'd get a choice, and my first ladder's top is my first choice.
9. With automatic subtitles, a sound that I can't follow is offered with subtitles that I can read, if any play with it, before it's offered without them.
10. In a catalog that compiles, every budget charges some possible combination at least one point.
11. I get the same answer whichever of a language's codes is used, in my wishes or on any track. README.md lists the codes.

## Other rules
Neither SPEC.md nor README.md gives these.

**Catalogs and tracks**
- A number that's missing from a version is zero, so 3 is 3.0.
- A catalog is refused if a fault's `fixed_in` isn't later than its `since`, or a filter's `min` is above its `max`.
- A track whose codec or format the library doesn't name can't be described, so the server leaves it out.

**Languages**
- Two tags are the same language unless they name different languages, as zh-cmn and zh-yue do, or different scripts, as zh-Hant and zh-cmn-Hans do. As in BCP 47, zh-yue is yue. A group such as zh takes in any tag that begins with it, but not a bare yue. In any tag, `_` does for `-`.
- A code that ISO 639-2 has withdrawn, such as "scc" for Serbian or "mol" for Moldavian, isn't translated.
- Only plain spaces are trimmed from a wish, and not tabs or line ends.
- A track is in a wish's dialect if it has each part that the wish names. So pt-PT is in the dialect of pt and of pt-PT, but pt and pt-BR aren't in that of pt-PT. A dialect matches in full or not at all.
- A language ranks at its first mention, so with pt-BR, en, pt-PT, a pt-PT sound comes before English.
- A viewer with no subtitle languages reads their sound languages, and one with no languages at all accepts any. If they ask for subtitles, a dub with subtitles in its own language comes before a dub with only others.
- A viewer with no languages has no likely script, so over a zh-TW sound, zh-Hans and zh-Hant subtitles that they asked for tie.

**Offers and reasons**
- Unless description is required, a viewer may be offered a sound in a language that they didn't list, below all those in languages that they did. They may also be offered description that they didn't want.
- Subtitles with only the dialogue meet a requirement even for a viewer who prefers captions.
- If a combination triggers two different faults that have one name, that name is given once in its reasons.
- If a combination needs more than the line's speed, that reason comes after its others.
- A picture that's left off a ladder has only the kind of its reason, and no name of a switch or a fault.
