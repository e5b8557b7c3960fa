# diffcloud

Draws a word cloud of what two groups of readers said about a book. See SPEC.md.
