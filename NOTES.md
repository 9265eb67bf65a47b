# Notes

## Open questions
- **Does the tray hold a draft that the reader wrote or dismissed?** The spec says that a citing draft *always* reaches the tray, and that such papers are never *recommended*. I kept both: the tray isn't a recommendation, so it has them, marked `is_own` or `is_dismissed`.
- **Which way does "date order" run?** I took it as earliest first.
- **Who is a member?** Anyone who can reach the server can sign up and read every draft, so it belongs on the institute's own network.

## Rules that must always hold
1. Every recommendation comes with a path from a paper that I wrote or saved, and each of its links is in a reference list.
2. A draft that cites me always reaches my tray, exactly once.
3. I'm never recommended a paper that I wrote or dismissed, even under a duplicate reference.
4. My feed has the week's closest drafts, closest first, and equal scores fall in date order.
5. Nobody else can rewrite my draft or its reference list. Only a librarian can take it down, or merge references.
6. Nobody else can see or change what I've saved or dismissed.
