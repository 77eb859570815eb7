// Chooses a picture, a sound and subtitles that play together on a viewer's television.
