#!/bin/sh
# An integrator who knows this package by the lab's own scope.
exec sh test/ban/integrator.sh lab
