# Notes

## Open questions
- **Is an exchange that was in flight at a crash sent again?** It has no verdict, so it is. The
  upstream may then get a write twice, and its second answer may be reported as a divergence.
- **Does a replay stop at its first divergence?** No. SPEC.md says that it sends each recorded
  request, so it goes on to the end. Deleting the replay stops it.
- **Are recorded credentials replayed?** No. They belong to staging, and may belong to a person. So
  an upstream that needs each user's own token or cookie will diverge.

## Rules that must always hold
1. Two replies that differ only in fields that I declared volatile are never called a divergence.
2. Any other difference is reported, with its path.
3. Within one causal key, requests are sent and paired in recorded order, and a reply is never
   compared with another key's.
4. The divergence in the report is the earliest in recording order, whichever reply came back first.
5. An exchange that has a verdict is never sent again, even after a restart, and none is skipped.
6. Requests go only to the upstreams that this server was set up with, and only for an operator.
