#!/bin/sh
# Awkward data may only take so many times as long as clean data. The answers are those that the
# package gave when these jobs crawled.
. test/support/bench.sh
build awkward

takes 2 amounts 10 clean 7e6c247f58a5f84c 34463113 1000 18157
takes 2 many-amounts 10 clean cfac2d92d2239880 166574667 3000 54364
takes 2 second-town 10 clean 568d215744627950 14819817 1400 1700
takes 2 stand-ins 10 clean 4b2b9b385d680e62 289552276734633 1400 1700
takes 2 many-zeros 5 clean 1ee24873b84b429a 6116032 1400 1700
takes 2 tenth-at-spot 10 even e55d2b334663d054 2427024 1400 1700
takes 2 half-at-spot 10 small d11c6d0f3ba9ba2e 303431 180 220
takes 2 wild 5 tame cf3450b8d31343c0 6366304 725 5469
takes 2 wilder 5 tame 5b07062eb4266f63 6366304 725 5469
takes 2 wild-measured 5 tame-measured d3e57350dab10507 6366358 722 5467
takes 2 wilder-measured 5 tame-measured f3e3952e21a4a4fb 6366358 722 5467
takes 2 wild-limited 5 tame-limited fa6ba1b584134b3a 7256603 1400 1700
takes 2 wild-both 5 tame-both 381042a7cf0e1a3c 7256490 1400 1700
takes 2 serial 5 jittered 379d06a319987f0f 208334347291 4988 5008
takes 2 serial-limited 5 jittered-limited 8b2cf7c5bec27896 208334059943 4991 5008
