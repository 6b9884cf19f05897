# Notes

## Open questions about the spec
- **What does a record look like?** The spec gives no format. A record is one line, `CLAIM,ITEM,CENTS`, and any further fields are carried along without being compared.
- **May the input hold a claim that can't be followed?** A validating stage might be meant to divert a repeated claim number, or an amount that isn't a number. Neither can be balanced, so such an input is refused before any stage starts.
- **May a stage change an amount on purpose,** as for a deductible? The spec names only validating, splitting and diverting, so no stage may. A split can show a deductible as a negative item.

## Rules that must always hold
1. The final batch is released only if every stage succeeded and everything balances.
2. A stage that drops, doubles or alters a claim, or does something that it wasn't allowed to do, is named, even if it exits successfully.
3. A stage that did only what it's allowed to do is never blamed, whatever order its records come out in.
4. Items split from a claim add up to its amount, to the cent.
5. A claim is called missing only after all of that stage's outputs have closed.
6. A lost claim and a duplicated one never cancel each other out.
7. A claim's journey shows every pipe that it went through, as it was in that pipe.
