// The CSV that --list prints.
import server/scenarios
import ./harness { run_piped }
import ./samples { log_pitch, three_activations }

test "--list prints every activation" with scenarios {
  expect run_piped(log_pitch, three_activations, "--list").stdout == """
    task,activation,verdict,release,end,response,whole,running,earlier_activation,preempted,interrupted,blocked,passed_over,idle,gap,asleep
    pitch,1,met,0,10,10,true,10,0,0,0,0,0,0,0,0
    pitch,2,missed,50,95,45,true,45,0,0,0,0,0,0,0,0
    pitch,3,met,100,120,20,true,20,0,0,0,0,0,0,0,0

    """
}
