# petcard
A Stet package that keeps a mechanical pet's changing mood on one punched card, by only adding holes.
