# Notes

## Open questions about the spec
- **What form do the instructions come in?** The spec doesn't say. They are read as UTF-8 plain
  text or Markdown, in English. Word and PDF files have to be saved as text first.
- **Renumbering is ignored, yet the exact words of either version have to come back.** An item's old
  number is kept in a quiet note beside its new one, and doesn't count as a change.
- **Which numbers are quantities?** Leaving one out costs more than listing one too many, so every
  changed number is listed, even a date, an order number or a reference such as "see step 4".

## Rules that must always hold
1. I can get the exact words of either version back from the marked document.
2. A measurement and its unit change as one piece. No mark falls inside a number.
3. Every quantity or color code that changed is in the list at the top.
4. A paragraph that was moved and edited shows both the move and the edit.
5. Text that was only rewrapped or renumbered isn't marked as changed.
6. The buyer's files are never overwritten.
