# Notes

## Open questions about the spec
- **When is a client kind's evidence "complete"?** We take it to be complete once a wave has passed,
  since a wave passes only with enough evidence from every required kind. If it meant "after the
  last wave", no kind could give up its last old server, and no rollout could finish.
- **What if no first wave can reach every required kind and leave each an old server,** as when a
  kind has only one server? We refuse to start, and say why.

## Rules that must always hold
1. A wave advances only when every required client kind has had enough successful requests on that
   exact release, during that wave.
2. A repeated report never increases a count.
3. Silence never counts as success.
4. Each required client kind keeps an old server until its evidence is complete.
5. A wave never advances while a required kind fails more on the new release than on the unchanged
   servers, by more than the operator tolerates.
6. A retreat is final: neither a crash nor a late message brings the new release back.
7. Every run ends and says why. It reports that every server is on a release only if that's true.
