#include <stdlib.h>
#include "lib/frontier.h"

// The header also defines these types as macros, which cgo refuses in a package of several files.
#undef frontier_Str
#undef frontier_Text
#undef frontier_TextList
#undef frontier_TextSlice
