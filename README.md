# playable
A library for C++ servers that chooses a picture, a sound and subtitles that play together on a viewer's television. SPEC.md has the brief, and NOTES.md the rules.
