# Notes

## Open questions about the spec
- **Which excerpts are "available"?** The spec doesn't say. Here an excerpt comes from one answer,
  and is one fragment or two. A fragment is a clause, which may have lost its ifs, its denials or
  its ending, or have been given a name from earlier in the answer as its subject.
- **Does "in that order" cover a whole article, or each quotation?** Both are kept. Quotations appear
  in the order of the answers, so a headline is always in the paper's own words.

## Rules that must always hold
1. Everything inside quotation marks is something I really said, in the order I said it.
2. Wherever words were taken out of the middle of a quotation, I can see a cut mark.
3. A paper prints the available excerpt that best suits its angle.
4. Nobody reacts to something that they neither read nor heard in person.
5. The next day's questions follow from what was printed.
6. I can compare every article with all that I said, however many ifs, buts and denials I used.
