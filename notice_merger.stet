// Merges components' notice fragments into one notice, combining each holder's copyright years.

must be proved

import ./src/years
import ./src/year_lists
