import ./fixtures { headings_without_wood }
import ./parts

// Measured at 50%, it swells by 1.154 mm at 70%, and shrinks by 0.922 mm at 30%.
fn from_30_to_70(joint_and_room: Str) -> AtEnds {
  list = """
    {headings_without_wood}
    lid,0.3,1,100,60,paint,paint,{joint_and_room},50
    """
  row = batch.split(parts.read(list))[0].row(0)
  at_ends(row, row.panel(), Range { low: 30, high: 70 })
}

expect from_30_to_70("floating,1.16,0.93") == AtEnds { binds: false, gap: 0 }
expect from_30_to_70("floating,1.15,0.93") == AtEnds { binds: true, gap: 0 }
expect from_30_to_70("floating,1.16,0.92") == AtEnds { binds: false, gap: 1 }
expect from_30_to_70("floating,0,0") == AtEnds { binds: true, gap: 10 }
expect from_30_to_70("fixed,0,0") == AtEnds { binds: false, gap: 0 }
