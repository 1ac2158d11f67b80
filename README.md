# branchtrace

Records a program's whole path in about a bit per branch, and rebuilds every executed instruction
from the trace and the code.
