# Clinic Battery Rations

An HTTP service that rations a clinic's battery during an outage, and protects the vaccine
refrigerator before it lets other equipment run.
