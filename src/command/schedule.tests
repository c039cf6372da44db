// The CSV for the control system.
import server/scenarios
import ../helpers { narrow_mount }
import ./runs { expect_output }

const csv_header = "number,target,mount,rotator,turning,tracking,outcome"
const demo_sequence: Str = embed "../../demo/sequence.csv"

test "the CSV has the new rule's choices" with scenarios {
  rows = """
    {csv_header}
    1,WASP-12,250,0,35,600,finishes
    2,WASP-12,-98,0,179,600,finishes

    """
  expect_output("--csv", demo_sequence, rows)
}

test "with --plan, the CSV has the plan's choices" with scenarios {
  rows = """
    {csv_header}
    1,WASP-12,-110,0,145,600,finishes
    2,WASP-12,-98,0,1,600,finishes

    """
  expect_output("--plan --csv", demo_sequence, rows)
}

test "the CSV says which exposures stop, and which are out of reach" with scenarios {
  list = """
    target,seconds,azimuth,rotator
    Edge,0,290,10
    Edge,600,303.5,12
    Gap,0,330,0
    Gap,60,331,0
    Zenith,0,100,0
    Zenith,590,110,5
    Zenith,600,200,5
    Limit,0,300,5
    Limit,60,301,5

    """
  rows = """
    {csv_header}
    1,Edge,290,10,55,444,stops
    2,Gap,,,,,out of reach
    3,Zenith,100,0,100,590,stops
    4,Limit,300,5,95,0,stops

    """
  expect_output("--csv", list, rows, on: narrow_mount)
}

test "the CSV's times are rounded, and its starts aren't" with scenarios {
  list = """
    target,seconds,azimuth,rotator
    A,0,185,0
    B,0,189.998,0.000001
    C,0,190.996,-0.5
    D,0,198.5,359.5
    D,30.25,199,359.5

    """
  rows = """
    {csv_header}
    1,A,185,0,3,0,finishes
    2,B,189.998,0.000001,2,0,finishes
    3,C,190.996,-0.5,0,0,finishes
    4,D,198.5,-0.5,4,30,finishes

    """
  expect_output("--csv", list, rows)
}

test "the CSV rounds tracking down at a limit, and otherwise to the nearest second" with scenarios {
  list = """
    target,seconds,azimuth,rotator
    Stops,0,290,10
    Stops,600,303,12
    Stops,0,280,0
    Stops,100,310,0
    Touches,0,290,10
    Touches,600.6,300,10
    Touches,0,290,0
    Touches,60.5,300,0
    Clear,0,280,10
    Clear,600.6,290,10
    Clear,0,280,0
    Clear,60.5,290,0

    """
  rows = """
    {csv_header}
    1,Stops,290,10,55,461,stops
    2,Stops,280,0,10,66,stops
    3,Touches,290,10,5,600,finishes
    4,Touches,290,0,5,60,finishes
    5,Clear,280,10,10,601,finishes
    6,Clear,280,0,5,61,finishes

    """
  expect_output("--csv", list, rows, on: narrow_mount)
}

test "a repeated first row is an observation, and the CSV may round a gain or an exposure away"
    with scenarios {
  list = """
    target,seconds,azimuth,rotator
    A,0,260,0
    A,0,260,0
    A,600,270,0
    A,600.4,270.01,0
    B,0,280,0
    B,0.4,280,0

    """
  rows = """
    {csv_header}
    1,A,260,0,40,0,finishes
    2,A,-100,0,180,600,finishes
    3,B,-80,0,5,0,finishes

    """
  expect_output("--csv", list, rows)
}

test "the CSV quotes just the names that need it" with scenarios {
  list = """
    target,seconds,azimuth,rotator
    "M31, core",0,170,0
    "M31, core",60,171,0
    "The ""Eyes""\",0,175,4
    η Car,0,181,4
    +41 1234,0,183,4

    """
  rows = """
    {csv_header}
    1,"M31, core",170,0,5,60,finishes
    2,"The ""Eyes""\",175,4,2,0,finishes
    3,η Car,181,4,3,0,finishes
    4,+41 1234,183,4,1,0,finishes

    """
  expect_output("--csv --plan", list, rows)
}

test "the CSV's names are as they were read, even those that the report changes" with scenarios {
  list = "target,seconds,azimuth,rotator\r\n \u{feff}A\x1b ,0,180,0\r\n"
  rows = "{csv_header}\n1,\u{feff}A\x1b,180,0,0,0,finishes\n"
  expect_output("--csv", list, rows)
}

test "an untidy list is read, and its names aren't escaped for a spreadsheet" with scenarios {
  list = """
    \u{feff}rotator, error ,azimuth,error,seconds,target

    0,1, 170 ,2,0," =1+1 "
    0,,171,,60,=1+1
    4,,175,,0,\u{feff}M42
    4,,181,,0,a\x1bb

    """
  rows = """
    {csv_header}
    1,=1+1,170,0,5,60,finishes
    2,\u{feff}M42,175,4,2,0,finishes
    3,a\x1bb,181,4,3,0,finishes

    """
  expect_output("--csv", list.replace("\n", "\r\n"), rows)
}

test "a # in the header or in a later cell is ordinary text" with scenarios {
  list = """
    #,target,seconds,azimuth,rotator,note
    1,#5,0,170,0,"#2, ""good""\"
    2,#5,60,171,0,# thin cloud

    """
  expect_output("--csv", list.replace("\n", "\r\n"), "{csv_header}\n1,#5,170,0,5,60,finishes\n")
}

test "a pasted space beside a name doesn't break its sequence" with scenarios {
  list = """
    target,seconds,azimuth,rotator
    WASP-12,0,250,0
    {each("", "\u{3000}")}WASP-12,600,260,0
    WASP-12\u{a0},0,262,0
    WASP-12\u{a0},600,275,0

    """
  rows = """
    {csv_header}
    1,WASP-12,-110,0,185,600,finishes
    2,WASP-12,-98,0,1,600,finishes

    """
  expect_output("--csv --plan", list, rows, parked: 260)
}
