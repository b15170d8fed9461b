import ../../src/conversations { Status }

pub view StatusBadge(status: Status) {
  <span
    class="badge"
    class.danger={status is :needs_correcting}
    class.success={status is :corrected}
  >
    {status_label(status)}
  </span>
}

pub table status_label(status: Status) -> Str {
  :needs_correcting => "Needs correcting"
  :corrected        => "Corrected"
  :stands           => "Still stands"
  :struck_out       => "Not sent"
}
