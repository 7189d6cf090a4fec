# Notes

## Open questions about the spec

- **How small is a small shop?** The spec gives no number. The program sets no limit and never
  settles for a plan that might not be the best, so a very large stock costs time and memory.
- **May a ticket ask for a material or a thickness?** The spec only says that a job's two soles
  match each other, so any material and thickness will do for any ticket.

## Rules that must always hold

1. Both shoes of a job get the full trimming margin, all the way around.
2. The two soles of a job match in material and thickness.
3. No sole is promised twice, and no ticket is served twice.
4. No valid plan finishes more jobs than the one I'm given.
5. The order of the lines in my files doesn't change the plan.
6. Every ticket is either a job or left over, and the reason that I'm given is true.
7. A mistake in a file is pointed out, and never planned around.
