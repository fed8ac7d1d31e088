# Notes

## Open questions about the spec
- **How small is "small"?** We take it to be 24 crossings or fewer. A larger diagram is still traced, checked and saved, but has no results.
- **Which results have to match?** A twist in a strand changes the bracket without changing the knot. So the notebook compares the bracket with its twists taken out, and the form shows both.
- **Is a link a knot?** The spec speaks of loops, so a diagram may have several, even in separate pieces.

## Rules that must always hold
1. A diagram is called finished only if it uses every strand label exactly twice and can be drawn on a sphere.
2. The form never blames entries that could still belong to a flat drawing.
3. Renumbering my strands never changes my results.
4. The count of colorings and every coefficient are exact.
5. An entry is listed when its results match mine, and only ever as a possible match.
6. Saving never loses another entry in my notebook, and replaces one only if I opened it or agreed to.
