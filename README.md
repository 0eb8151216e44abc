# Patch Request Desk

A web service where technicians file patch moves, and a lead approves them in filing order.
