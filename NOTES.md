# Notes

## Open questions
- **Should the command write parity, or only plan it?** The spec speaks of sample releases and of
  reports, so it plans: it says which drive each chunk goes on and how much parity guards it, and
  writes no drive images.
- **Is the unprotected class allowed?** The spec doesn't promise every chunk some parity. If the
  budget is short, the lightest chunks get none, and the report says how many.

## Rules that must always hold
1. Parity and padding together never exceed my budget.
2. A chunk with greater download weight never gets weaker protection than one with less.
3. A release is reported as surviving exactly when every one of its chunks can be read or rebuilt.
4. A chunk's weight is the downloads of the releases that contain it, each counted once.
5. Content that releases share is found wherever it sits in them, and no byte is left out.
6. A damaged plan is refused, and never gives me a wrong report.
