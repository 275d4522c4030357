# battery-health

Estimates the remaining capacity of home solar batteries from their voltage and current logs.
