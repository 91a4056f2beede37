# Notes

## Open questions about the spec

1. **Which attitude correction is meant?** The spec gives no formula. We use
   `arm − cg_height × tan(pitch)`, with nose up positive, which gives the balance point of the level
   aircraft. It needs one input that the spec doesn't list: how far the centre of gravity is above
   each wheel's contact point. On a level aircraft that makes no difference.
2. **What if fluids move the balance point outside the three reactions?** The spec says that it's
   always between them, but a heavy fluid with a far arm can break that. We refuse such a weighing,
   and never clamp the arm. "The arms of the three reactions" is read as the corrected arms.
3. **Who sets the tolerance?** The mechanic does, for each weighing. It's on the report, for the
   inspector to judge.
4. **Does the tolerance apply to gross or net readings?** To net ones, since each has its own tare.
5. **How does someone who has forgotten their password get back in?** They can't yet. The service
   sends no mail, and an admin who could set a password could sign in an inspector's name.

## Rules that must always hold

1. A reading counts as its gross minus its tare, and one that would be negative is refused.
2. Repeat readings are accepted only if they're all within the tolerance of each other, and their
   average is rounded half to even.
3. The empty weight has every fluid that counts toward it, and none that doesn't.
4. A report's balance point is always between the smallest and largest arms of its three reactions.
5. A signed report never changes.
6. Only an inspector signs, and only the finished report that they looked at.
7. Nobody else can see or change my draft, and it's still there when I come back on another device.
