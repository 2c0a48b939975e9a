# Notes

## Open questions about the spec
- **What is a primer's "bound share" a share of?** Primers usually outnumber their targets many
  thousand times, so the share of a primer's own molecules that sit on the target would always print
  as 0%. It's taken to be the primer–target duplex as a share of the scarcer of the two. When the
  target is as plentiful as the primer, or more so, both readings agree.
- **Does the weakest primer come before everything else?** It's taken to. A swap that raises the
  weakest is made even if a stronger primer loses more, as long as that one stays above it.
- **Who chooses the number of tubes?** The user does, since a request could not be refused otherwise.

## Rules that must always hold
1. Every primer goes in exactly one tube, always with its partner.
2. Pairs whose target stretches overlap never share a tube.
3. A request is refused for lack of tubes only when no division could keep rule 2.
4. A sequence with an unknown letter is rejected, with the position of the first one.
5. The energy used for two strands is that of their strongest alignment.
6. The shares that I'm shown are those of the whole tube at equilibrium: no strand is lost or made up.
7. Swapping never leaves the weakest primer worse off.
