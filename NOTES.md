# Notes

## Open questions about the spec
- **How often is "repeated"?** A use is adopted once it has worked in two different words, and a sign
  shrinks once its first sound has worked in three. Writing one word again counts for nothing.
- **What is a value that the apprentice "has been given"?** Each sign's picture, and any lesson that
  the player attaches to a sign on a tablet. A lesson holds for that place on that tablet alone.
- **Should a game be saved?** The spec doesn't ask for it, so the program touches no file, and a game
  lasts one sitting.

## Rules that must always hold
1. The apprentice reads a sign only with a value that I gave her, or that she picked up from tablets
   on the shelf.
2. She adopts a use that keeps working, and a tablet that she got wrong teaches her nothing.
3. A sign shrinks to its first sound only after I've used it that way again and again, and then it
   stays a letter.
4. An old tablet always reads as it did on its own day, however the script has changed since.
5. I can't get stuck: whatever I've taught her, I can still serve every customer.
6. When the last customer leaves, I have a letter for every sound, and each letter's biography tells
   what really happened on my tablets.
