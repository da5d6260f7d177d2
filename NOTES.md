# Notes

## Open questions about the spec
- **Where is the seabed?** The spec's inputs have no depth chart, so the seabed is flat. It lies at the deepest sound speed, unless the survey puts it higher. A sill between a beacon and the robot isn't seen.
- **Are travel times one way?** They're taken to be, with any transponder delay already removed.
- **Is a ping always the first arrival?** That isn't assumed. Every direct path that takes the ping's time gives a range that the ping allows.
- **How far may beacons disagree?** The survey gives a tolerance, which is 1 m by default.

## Rules that must always hold
1. A direct path never passes through the surface or the seabed.
2. A corrected range belongs to a path that sound could really take, in the time that was measured.
3. A ping or a place is only said to lack a direct path if it has none.
4. When the ranges allow two separate positions, both are reported.
5. Every ping is listed exactly once, as used, inconsistent or lacking a direct path.
6. A ping that's listed as used agrees with every position that's reported for it.
