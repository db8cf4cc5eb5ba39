# Notes

## Open questions
- **Can a numb tooth still seem to ache?** Here, yes. A silenced tooth sends no pain of its own, but
  the ache of a live tooth may still be felt in it. That is how numbing tells the two apart.
- **What if the colleague outside gives no warning, or there is none?** The beast always rumbles a
  warning of its own. A colleague's comes earlier, and spares its patience.
- **What if someone ignores the warning?** The jaws close anyway, and the beast spits them out.
- **How many teams share a server?** One. Everyone who connects works on the same manticore, and
  nothing is saved when the server stops.

## Rules that must always hold
1. Numbing a nerve silences exactly the teeth on its branches.
2. Every complaint comes from a real cavity or pressure point, even when it is felt elsewhere.
3. The jaws never close without a warning long enough for everyone to climb out.
4. Filing a tooth shifts pressure off it and onto the others.
5. Whatever we've done to a mouth, its troubles can still be treated.
6. The chart tells the truth: it has every trouble and every guess, and calls a guess right only if
   the trouble was real.
