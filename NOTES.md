# Notes

## Open questions
- **Is a crash on the way out a success?** The spec only speaks of hangs. For now, a renderer that
  exits with a code other than 0, or dies of a signal that wrapup didn't send, is incomplete even if
  every layer passes.
- **Should a renderer that hangs with a bad, missing or open layer be ended too?** The spec ends one
  only when its work is demonstrably done, so it's left to the farm's own time limit.
- **Does a layer from an earlier attempt count?** For now it doesn't: a file has to change during
  this run. So a renderer that skips frames which already exist is reported as incomplete.

## Rules that must always hold
1. A completion message alone never gets my renderer ended. Every layer also has to be written,
   closed and passed by the checking command.
2. Any write that's seen to an expected file starts the grace period again, in full.
3. A renderer that's still writing elsewhere, or that can't be inspected, isn't ended.
4. A forced ending is a success only if every layer passes its check after the renderer, and all
   that it started, is gone.
5. A frame that's missing, damaged or left from an earlier attempt is never reported as a success.
6. A renderer that's done and hangs does get ended, and its frame counts as a success.
