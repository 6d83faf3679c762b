// Has the claims about the whole package checked against all of its public modules.

import ./flushfs
import ./simulator
