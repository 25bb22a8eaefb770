One recording, of 4 steps and 2 channels:
  shape 1 2 2, values 0 0 4 4
Steps and channels swapped:
  mean axis 0 is 2, but must be 1 or channels (channels = 4 from series axis -1)
A window that doesn't divide the steps:
  series axis -2 is 4, but no whole number steps makes steps * window equal that (window = 3 from argument window)
