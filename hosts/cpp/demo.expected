One recording, of 4 steps and 2 channels:
  shape 1 2 2, values 0 0 4 4
Steps and channels swapped:
  mean axis 0 is 2, but must be 1 or channels (channels = 4 from series axis -1)
A window that doesn't divide the steps:
  series axis -2 is 4, but no whole number steps makes steps * window equal that (window = 3 from argument window)
A batch of samples with 1, 3 and 2 steps:
  shape 3 3 2, values 1 2 0 0 0 0 1 2 3 4 5 6 1 2 3 4 0 0
The second sample transposed, and so dropped:
  samples item 1 axis 1 is 3, but must be d (d = 2 from samples item 0 axis 1); 1 item fails like this
  shape 2 2 2, values 1 2 0 0 1 2 3 4
