# Lab Image on Demand

A TCP server that lets lab computers start before their system image has arrived.
