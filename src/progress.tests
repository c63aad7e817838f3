expect next(:handed_in, :send_back) == :in_repair
expect next(:in_repair, :accept) is none
expect next(:paid, each(Step.all)) is none
expect uses_materials(:to_sew, :hand_in) and not uses_materials(:in_repair, :hand_in)
