// The CSV that --list prints.
import server/scenarios
import ./harness { printed, run_piped }
import ./samples { log_pitch, pitch_roll_nav_logger, three_activations }

test "--list prints every activation" with scenarios {
  expect run_piped(log_pitch, three_activations, "--list").stdout == """
    task,activation,verdict,release,end,response,whole,running,earlier_activation,preempted,interrupted,blocked,passed_over,idle,gap,asleep
    pitch,1,met,0,10,10,true,10,0,0,0,0,0,0,0,0
    pitch,2,missed,50,95,45,true,45,0,0,0,0,0,0,0,0
    pitch,3,met,100,120,20,true,20,0,0,0,0,0,0,0,0

    """
}

test "--list gives a backlog's shared ticks to each activation, from a trace with CR LF"
    with scenarios {
  lines = """
    # bench 4
    0 release pitch 1
    0 switch pitch
    2 switch roll
    3 release pitch 2
    5 switch pitch
    6 release pitch 3
    7 finish pitch 1
    8 switch idle
    10 switch pitch
    11 finish pitch 2
    27 finish pitch 3
    30 release pitch 4
    31 finish pitch 4

    """

  trace = "\u{feff}" + lines.replace("\n", "\r\n")
  expect run_piped(pitch_roll_nav_logger, trace, "--list --task pitch") == printed("""
    task,activation,verdict,release,end,response,whole,running,earlier_activation,preempted,interrupted,blocked,passed_over,idle,gap,asleep
    pitch,1,met,0,7,7,true,4,0,3,0,0,0,0,0,0
    pitch,2,met,3,11,8,true,2,2,2,0,0,0,2,0,0
    pitch,3,missed,6,27,21,true,16,3,0,0,0,0,2,0,0
    pitch,4,met,30,31,1,true,1,0,0,0,0,0,0,0,0

    """)
}
