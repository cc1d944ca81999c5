/* Each paragraph runs in the direction of its first letter. A box of its own holds in even the
   characters that would end a mere isolate. */
.phrase, .passage { unicode-bidi: plaintext; white-space: pre-line }
.phrase { display: inline-block; max-width: 100% }
.passage { display: block }

/* Accents can be stacked without limit, so nothing is drawn outside the box. Where lines are set
   close, the padding makes room for ordinary ones, and a letter may lean a little to either side.
   A dialog's heading is plain text, which may have a name in it. */
.phrase, .passage, :global(dialog h2) { padding-block: max(0px, (1.8em - 1lh) / 2); clip-path: inset(0 -0.25em) }

/* Unless a box has an isolate in it, Chromium orders the brackets and numbers that begin a
   paragraph by the direction of the one before. */
.phrase::before, .passage::before { content: ""; unicode-bidi: isolate }
