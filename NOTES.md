# Notes

## Open questions about the spec
- **Does a host's own layer settle a conflict between two of its roles?** The spec says, with no
  exception, that such a setting is left alone. So the conflict stands, whatever a higher layer
  says, until the roles agree or the host loses one of them.
- **Does a request for an exception need approval?** The spec only says "request". Here an
  administrator approves it, and corrections go on until then.
- **How often is "keeps changing back"?** Here it's three undone corrections within 30 days.

## Rules that must always hold
1. Every desired value can be traced to the layers that supplied it, and a correction never asks for
   anything else.
2. If two equally ranked layers disagree, I can see the conflict, and that setting is left alone.
3. No correction is issued for a setting while its exception is in force, and every exception ends.
4. A value that keeps changing back is marked as contested, and is left alone until a person
   releases it.
5. Any other setting that's wrong gets its correction at the next check-in.
6. The record of how long a difference lasted is never lost or rewritten.
7. Only administrators change layers or approve exceptions. An agent speaks only for its own host,
   and a team owner only for their team's hosts.
