/* Each paragraph runs in the direction of its first letter. A box of its own holds in even the
   characters that would end a mere isolate. */
.phrase, .passage { unicode-bidi: plaintext; white-space: pre-line }
.phrase { display: inline-block; max-width: 100%; vertical-align: top }
.passage { display: block }

/* Unless a box has an isolate in it, Chromium orders the brackets and numbers that begin a
   paragraph by the direction of the one before. */
.phrase::before, .passage::before { content: ""; unicode-bidi: isolate }
