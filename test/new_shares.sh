#!/bin/sh
exec bench/run.sh new_shares
