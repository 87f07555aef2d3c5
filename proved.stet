// `stet prove` and a release look for a file of this name, and prove the laws that it imports.

import ./change_laws
import ./dated_laws
import ./undated_laws
