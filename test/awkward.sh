#!/bin/sh
# Awkward data may only take so many times as long as clean data. The answers are those that the
# package gave when these jobs crawled.
. test/support/bench.sh
build main

takes 2 amounts 10 city centers=7e6c247f58a5f84c cost=34463113 sizes=1000-18157
takes 2 many-amounts 10 city centers=cfac2d92d2239880 cost=166574667 sizes=3000-54364
takes 2 second-town 10 city centers=568d215744627950 cost=14819817 sizes=1400-1700
takes 2 stand-ins 10 city centers=4b2b9b385d680e62 cost=289552276734633 sizes=1400-1700
takes 2 city-zeros 5 city centers=1ee24873b84b429a cost=6116032 sizes=1400-1700
takes 2 tenth-at-spot 10 city-even centers=e55d2b334663d054 cost=2427024 sizes=1400-1700
takes 2 half-at-spot 10 town-even centers=d11c6d0f3ba9ba2e cost=303431 sizes=180-220
takes 2 wild 5 tame centers=cf3450b8d31343c0 cost=6366304 sizes=725-5469
takes 2 wilder 5 tame centers=5b07062eb4266f63 cost=6366304 sizes=725-5469
takes 2 wild-measured 5 tame-measured centers=d3e57350dab10507 cost=6366358 sizes=722-5467
takes 2 wilder-measured 5 tame-measured centers=f3e3952e21a4a4fb cost=6366358 sizes=722-5467
takes 2 wild-limited 5 city-zero centers=fa6ba1b584134b3a cost=7256603 sizes=1400-1700
takes 2 wild-both 5 tame-both centers=381042a7cf0e1a3c cost=7256490 sizes=1400-1700
takes 2 serial 5 jittered centers=379d06a319987f0f cost=208334347291 sizes=4988-5008
takes 2 serial-limited 5 jittered-limited centers=8b2cf7c5bec27896 cost=208334059943 sizes=4991-5008
