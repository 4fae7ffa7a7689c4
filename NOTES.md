# Notes

## Open questions about the spec
- The spec names no palette format, units or paper. README.md gives the ones that were chosen.
- It doesn't say how close "within rounding" is. Here it's 0.000001 of the light in each band, and
  one level of 255 in each channel of a color.
- It names Kubelka-Munk alone, so there's no correction for light that the surface reflects.

## Rules that must always hold
1. Every swatch has the color that the plain, one-wavelength-at-a-time version gives, within
   rounding.
2. A swatch never reflects less than none of the light, or more than all of it.
3. A glaze with no pigment leaves what's beneath it exactly as it was.
4. Each swatch shows the pigments, ratio and strength that its labels say.
5. A mistake in my palette is reported with its line, and nothing is painted from it.
6. Every chart opens in an ordinary image viewer, and painting never overwrites my palette.
7. Forty pigments, in a few hundred thousand swatches, take seconds at most.
