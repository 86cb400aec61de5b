# Each stack is listed from the ground up, as NAME:BATCH. Lower batches leave first.
height 3
stack A:1 B:2 C:1
stack D:1 E:3
stack F:2
