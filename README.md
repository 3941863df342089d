# wrapup
Runs a renderer, checks the image layers that it was expected to write, and says whether the frame
is complete. SPEC.md says where this is going.
