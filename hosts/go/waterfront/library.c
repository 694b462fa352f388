#include "lib/waterfront_rt.c"
#include "lib/waterfront_try.c"
