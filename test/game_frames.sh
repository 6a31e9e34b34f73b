#!/bin/sh
exec bench/run.sh game_frames
