// What the officers have set up for one year. Each year has a plan of its own, so an old order
// stays as it was when prices or districts change.
import time

pub data Plan { due: time.Date }
