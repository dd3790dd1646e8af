# Notes

## Open questions
- **Which way do attenuator codes run?** The spec gives code zero to an element that's off, so a
  larger code is taken to mean a stronger signal, and the maximum is full power. A part that counts
  attenuation upward needs its codes mapped.
- **Which way do phase codes run?** A larger code is taken to advance the phase. A shifter that
  counts delay needs `(count - code) mod count`.

## Rules that must always hold
1. An element that faces further from the beam than the horizon cutoff gets attenuator code zero,
   and is counted as inactive.
2. No attenuator code is below zero or above the hardware's maximum.
3. Quantizing never gives a weaker element a higher attenuator code than a stronger one.
4. Every phase code is at least zero and less than the code count. It's wrapped with integers only,
   and wrapping only ever takes off whole turns.
5. The reported number of active elements is the number of nonzero attenuator codes in the table.
6. The beam points where I steered it: in that direction, every active element's signal arrives in
   step, to within half a phase code.
