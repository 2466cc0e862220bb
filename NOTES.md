# Notes

## Open questions
SPEC.md is a short brief, so these were decided here. The owner may want to overrule them.

- **Who is qualified for a safety call?** Every technician, so that a safety call never waits for a
  particular trade. Any other call names the skill that it needs.
- **In what order are two safety calls taken?** The earliest first, whatever their times to harm.
- **Does a safety call stop its station?** Yes. A station counts as stopped while it has any open
  call.
- **What if several machines are equally the slowest?** They all count, and a stoppage does harm as
  soon as it idles any of them.
- **How is a stoppage timed while others are open?** From the bins as they stand now, as if every
  other station ran from here on. So while one stoppage idles the slowest machine, the others' times
  to harm stand still.

## Rules that must always hold
1. A safety call is never kept waiting behind another kind of call.
2. Other calls are taken in order of how soon they will idle the slowest machine, and of two that
   tie, the one that called first.
3. The time to harm is true: by the forecast, the slowest machine keeps working for exactly that
   long.
4. A forecast never shows a bin below empty or above full.
5. Whoever takes over an interrupted call gets everything that was said on it.
6. I'm only sent a technician who is qualified, and I don't wait while one is free.
7. A technician has one call at a time, and is told when a worse one is waiting for them.
