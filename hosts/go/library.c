#include "lib/frontier_rt.c"
#include "lib/frontier_try.c"
