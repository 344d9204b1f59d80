// What a plan is asked for.
import time { Date }
import ./forecast { Percent }

// The work is done on the date, and what's then in the water has to last until the deadline.
pub data Terms { date: Date, limit: Percent, deadline: Date }
