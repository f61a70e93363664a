# Notes

## Open questions
- **What if no description can single a thing out?** "The kitchen lamp" also fits a red kitchen
  lamp, so a plain one beside it could never be named. The broker refuses whichever comes second,
  and names the other, so that one of them can be given a feature.
- **How recent is recent?** Less than 30 seconds.
- **Is a listener a person or a device?** It's one connection. Devices may be in different rooms, so
  nothing that one of them said is taken as heard from another.
- **What if the last update's description has stopped being true of one followed thing?** That
  happens when its subject is removed, moved or unfollowed. Rule 1 wins over the repeat, and the
  listener is told that the update is out of date.
- **Who may connect?** The spec has no sign-in, so anyone who can reach the port may do anything.

## Rules that must always hold
1. A description fits exactly one of the things that I follow, and it's the one that the update is
   about.
2. I never hear a longer description than I need.
3. "It" is always the subject of the last sentence that this device was sent, and only while that's
   recent.
4. Shortening never changes a number.
5. I hear every update about what I follow, once and in order, or I'm told that I missed some. I
   hear no others.
6. When I ask for the last update in full, I get that update with nothing left out.
