# vineheat

Totals a vineyard's growing degree-days from daily low and high temperatures, and carries lower and
upper bounds through days with missing readings.
