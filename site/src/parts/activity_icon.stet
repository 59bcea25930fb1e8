import icons { Icon }
import ../rules/scheme { Activity }

pub view ActivityIcon(activity: Activity) {
  <Icon
    name={match activity {
      :cooking => icons.cooking_pot
      :eating => icons.utensils
      :washing => icons.bath
      :dressing => icons.shirt
      :medicines => icons.pill
      :talking => icons.messages_square
      :money => icons.wallet
      :walking => icons.footprints
      :stairs => icons.chart_no_axes_column_increasing
      :journeys => icons.bus_front
    }}
  />
}
