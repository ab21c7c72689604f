# weighbridge

Shares one truck scale among old programs that each expect a serial port of their own.
