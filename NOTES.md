# Notes

## Open questions
- **The spec gives no numbers.** The grace periods, the number and length of deferrals, the warning
  period and what counts as a long absence are my choices. They are constants in src/policy.stet,
  and an administrator can't change them at run time.
- **Consideration wins over the deadline.** A laptop that always says it's presenting, or never
  displays a prompt, is never forced to restart. It stays on the overdue list, with that reason.
  Should there be a hard stop? The spec's "never" and "always" seem to rule one out.

## What must always hold
1. A prompt that I never saw never costs me a deferral.
2. When my laptop comes back from a long absence, I get my whole warning period before any
   countdown.
3. No countdown starts, and no restart happens, while my laptop says that I'm presenting.
4. One restart clears every update that was already installed.
5. My laptop only restarts after a whole countdown, and only at a time that I booked, or once it's
   overdue and I've had all of my deferrals and a final warning.
6. Nobody but me can book my laptop's restart or spend my deferrals, and no other employee can see
   my laptop.
