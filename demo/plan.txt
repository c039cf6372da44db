#  Target  Exposure  Rule     Mount   Rotator    Turning  Tracking
1  M42       1200 s  old    192.18°    10.36°     6.09 s  finishes
                     new    192.18°    10.36°     6.09 s  finishes
                     plan   192.18°    10.36°     6.09 s  finishes
2  M45       2700 s  old     267.1°    68.16°   33.575 s  stops after 1250 s, at the mount's limit
                     new     -92.9°    68.16°  146.425 s  finishes (interruption avoided)
                     plan    -92.9°    68.16°  146.425 s  finishes (interruption avoided)
3  M81       2700 s  old      3.54°   188.42°   133.23 s  finishes
                     new      3.54°   188.42°   45.235 s  finishes
                     plan     3.54°  -171.58°    59.93 s  finishes
4  M44       1800 s  old   -122.93°   195.13°    59.91 s  stops after 1057.993 s, at the rotator's limit
                     new   -122.93°  -164.87°   84.363 s  finishes (interruption avoided)
                     plan  -122.93°  -164.87°    59.91 s  finishes (interruption avoided)
5  M51       1800 s  old     50.81°  -104.57°   83.441 s  finishes
                     new     50.81°  -104.57°   81.425 s  finishes
                     plan    50.81°  -104.57°   81.425 s  finishes

                   Old rule   New rule      Plan
Finished                  3          5         5
Interrupted               2          0         0
Out of reach              0          0         0
Exposure lost    2192.007 s        0 s       0 s
Turning           316.246 s  363.538 s  353.78 s
Sequence breaks           0          0         0

Interruptions avoided: 2
Extra turning time: 47.292 s
Turning saved by the plan: 9.758 s
