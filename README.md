# Never Read the Past

A database relay that sends each read to a copy that's fresh enough for that caller and those
tables, while copies pause for maintenance.
