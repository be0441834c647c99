#!/bin/sh
# Checks what each ban stops, if an integrator knows this package by the lab's own scope.
. test/lab/integrator.sh
start_labs lab
expect_a_grant_to_be_needed

#          Rights       No ban   By name  On opt-outs  Those two  For every scope
expect_row granted      shrinks  banned   banned       banned     banned
expect_row trusted      shrinks  banned   shrinks      banned     banned
expect_row all-trusted  shrinks  banned   shrinks      banned     banned
