// Three small files that show the columns, with dates that are still in time.
import time { Date }
import ./days { later }

pub fn disputes(today: Date) -> Text {
  (charged, ends, due) = (later(today, -40), later(today, -11), later(today, 10))
  """
    dispute,account,customer,complaint,amount,charge,charged_on,period_start,period_end,opened_on,respond_by
    DP-1001,AC-1,Ada Quill,not_received,22.99,ch_11,{charged},{charged},{ends},{today},{due}
    DP-1002,AC-2,Ben Marsh,cancelled,15.49,ch_21,{charged},{charged},{ends},{today},{due}

    """
}

pub fn history(today: Date) -> Text {
  (charged, ends) = (later(today, -40), later(today, -11))
  """
    account,date,event,charge,amount,period_start,period_end,effective,plan,title,minutes,device
    AC-1,{later(today, -70)},sign_up,,,,,,Premium,,,Living room TV
    AC-1,{later(today, -47)},reminder,,,,,,,,,
    AC-1,{charged},charge,ch_11,22.99,{charged},{ends},,,,,
    AC-1,{later(today, -35)},viewing,,,,,,,Night Ferry,95,Living room TV
    AC-2,{later(today, -70)},sign_up,,,,,,Standard,,,Phone
    AC-2,{later(today, -50)},cancellation,,,,,{charged},,,,
    AC-2,{charged},charge,ch_21,15.49,{charged},{ends},,,,,
    AC-2,{later(today, -30)},refund,ch_21,5.00,,,,,,,

    """
}

// These answer the two disputes above, once they've been fought.
pub fn answers(today: Date) -> Text {
  """
    dispute,outcome,date,recovered
    DP-1001,won,{today},
    DP-1002,part,{today},5.00

    """
}
